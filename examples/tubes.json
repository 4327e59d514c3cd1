[
  {"at": "2027-01-04T09:00:00+01:00", "tube": "A", "event": "collect", "tests": ["glucose"]},
  {"at": "2027-01-04T09:30:00+01:00", "tube": "A", "event": "freeze", "to": "freezer"},
  {"at": "2027-01-08T10:00:00+01:00", "tube": "A", "event": "thaw", "to": "bench"},
  {"at": "2027-01-08T10:30:00+01:00", "tube": "A", "event": "divide", "portion": "A1", "tests": ["insulin"]},

  {"at": "2027-01-08T11:00:00+01:00", "tube": "B", "event": "collect", "tests": ["potassium", "insulin"]},
  {"at": "2027-01-08T11:15:00+01:00", "tube": "B", "event": "move", "to": "bench"},

  {"at": "2027-01-07T16:00:00+01:00", "tube": "C", "event": "collect", "tests": ["glucose"]},
  {"at": "2027-01-07T16:00:00+01:00", "tube": "C", "event": "move", "to": "fridge"},
  {"at": "2027-01-07T22:00:00+01:00", "tube": "C", "event": "untracked"},
  {"at": "2027-01-08T08:00:00+01:00", "tube": "C", "event": "move", "to": "fridge"}
]
