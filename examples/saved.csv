name,text
Boarding,Flight {flight} to {city} is now boarding at gate {gate}.
Final call,This is the final call for flight {flight}. Please proceed to gate {Gate}.
Delay,Flight {flight} is delayed until {time}.
Baggage,Do not leave baggage unattended. It may be removed.
