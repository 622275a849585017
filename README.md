# announce

A full-screen editor for airport announcements that are spoken from recorded clips.
