{
  "plots": [
    {"name": "A", "bounds": {"west": 0, "south": 0, "east": 100, "north": 100},
     "soil": "loam", "trees": "oak", "drainage": "dry"},
    {"name": "B", "bounds": {"west": 120, "south": 0, "east": 220, "north": 100},
     "soil": "loam", "trees": "oak", "drainage": "dry"},
    {"name": "C", "bounds": {"west": 240, "south": 0, "east": 340, "north": 100},
     "soil": "loam", "trees": "oak", "drainage": "dry", "disturbed": true}
  ],
  "treatments": [
    {"name": "burn", "buffer_m": 25, "downhill_m": 0, "recovery_years": 5},
    {"name": "thin", "buffer_m": 0, "downhill_m": 0, "recovery_years": 2}
  ],
  "proposals": [
    {"name": "fire", "priority": 1, "years": {"first": 2027, "last": 2029},
     "sets": 1, "treatments": ["burn"]},
    {"name": "gaps", "priority": 2, "years": {"first": 2030, "last": 2031},
     "sets": 1, "treatments": ["thin"]}
  ]
}
