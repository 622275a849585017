import ./samples { SampleValues, Template, template_text, typed_out, values_from, values_of }

fn names_in(text: Str) -> List<Text> { fill(text, Values.new()).names() }

test "blanks are named in lower case, once each, in order of first use" {
  expect names_in(`{Gate} {a}{b_2}, {GATE} {{city}} {{x{y}`) == ["gate", "a", "b_2", "city", "y"]
}

test "braces around anything but a name are no blank" {
  text =
    each(`{5}`, `{}`, `{_a}`, `{ gate}`, `{a b}`, `{a-b}`, `{é}`, `{aé}`, `{gate`, `gate}`, `{`)
  expect names_in(text).is_empty()
}

test "spaces around a value are dropped" {
  expect fill(`({a})`, values_of([("a", " \u{a0}New  York.\t")])).text == "(New  York.)"
}

test "a value with no word is empty, and its blank stays as it was typed" {
  values = values_of([("a", "5"), ("b", "%"), ("a", each("", " ", " - ", "...", "\u{200b}"))])
  filled = fill(`{A} {b} {a}`, values)
  expect filled.text == `{A} % {a}` and filled.empty_names() == ["a"]
}

test "the filled text isn't searched again" {
  filled =
    fill(`{place} {{word}}`, values_of([("place", `{gate}`), ("word", "gate"), ("gate", "5")]))
  expect filled.text == `{gate} {gate}` and filled.names() == ["place", "word"]
}

test "filling is the same as typing each value in its blank's place" (
  template: Template,
  values: SampleValues,
) {
  expect fill(template_text(template), values_from(values)).text == typed_out(template, values)
}
