{
  "time_zone": "Europe/Berlin",
  "conditions": {"bench": "ambient", "fridge": "chilled", "freezer": "frozen"},
  "tests": {
    "glucose": {"limits": {"bench": "8h", "fridge": "3d", "freezer": "90d"}, "max_thaws": 2},
    "insulin": {"limits": {"bench": "4h", "fridge": "4d", "freezer": "180d"}, "max_thaws": 1},
    "potassium": {"limits": {"bench": "6h"}, "max_thaws": 0}
  },
  "hours": [
    {"days": ["mon", "tue", "wed", "thu", "fri"], "opens": "08:00", "closes": "17:00"},
    {"days": ["sat"], "opens": "09:00", "closes": "12:00"}
  ],
  "closed": ["2027-01-06"],
  "runs": [
    {"id": "chem-1", "start": "2027-01-08T14:00:00+01:00", "tests": ["glucose", "potassium"]},
    {"id": "immuno-1", "start": "2027-01-08T18:00:00+01:00", "tests": ["insulin"]},
    {"id": "immuno-2", "start": "2027-01-09T10:00:00+01:00", "tests": ["insulin"]}
  ]
}
