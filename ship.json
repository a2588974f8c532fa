{
  "ship": {
    "capacity_tonnes": 75000,
    "empty_knots": 13.5,
    "laden_knots": 12,
    "load_tonnes_per_day": 25000,
    "discharge_tonnes_per_day": 20000,
    "cleaning_hours": {
      "grain": {"grain": 24, "coal": 12, "ore": 12},
      "coal": {"grain": 120, "coal": 6, "ore": 24},
      "ore": {"grain": 72, "coal": 18, "ore": 6}
    },
    "miles": {
      "Rotterdam": {"Norfolk": 3500, "New_Orleans": 4850, "Santos": 5430, "Tubarao": 4970, "Qingdao": 10750},
      "Norfolk": {"New_Orleans": 1500, "Santos": 4900, "Tubarao": 4450, "Qingdao": 10400},
      "New_Orleans": {"Santos": 5350, "Tubarao": 4900, "Qingdao": 10050},
      "Santos": {"Tubarao": 480, "Qingdao": 11300},
      "Tubarao": {"Qingdao": 11100}
    }
  },
  "costs_per_day": {
    "waiting": 13000,
    "cleaning": 17000,
    "sailing_empty": 27000,
    "sailing_laden": 30000,
    "in_port": 19000
  },
  "start": {"port": "Rotterdam", "last_cargo": "coal", "free_at": "2035-03-01T00:00:00Z"}
}
