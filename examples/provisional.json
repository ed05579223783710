{
  "plots": [
    {"name": "P1", "bounds": {"west": 0, "south": 0, "east": 100, "north": 100}, "soil": "clay", "trees": "oak", "drainage": "dry"},
    {"name": "P2", "bounds": {"west": 110, "south": 0, "east": 210, "north": 100}, "soil": "clay", "trees": "oak", "drainage": "dry"},
    {"name": "P3", "bounds": {"west": 220, "south": 0, "east": 320, "north": 100}, "soil": "loam", "trees": "oak", "drainage": "dry"},
    {"name": "P4", "bounds": {"west": 330, "south": 0, "east": 430, "north": 100}, "soil": "clay", "trees": "oak", "drainage": "dry"},
    {"name": "P5", "bounds": {"west": 440, "south": 0, "east": 540, "north": 100}, "soil": "loam", "trees": "oak", "drainage": "dry"},
    {"name": "P6", "bounds": {"west": 550, "south": 0, "east": 650, "north": 100}, "soil": "loam", "trees": "oak", "drainage": "dry"}
  ],
  "treatments": [
    {"name": "burn", "buffer_m": 10, "downhill_m": 0, "recovery_years": 5},
    {"name": "thin", "buffer_m": 0, "downhill_m": 0, "recovery_years": 2}
  ],
  "proposals": [
    {"name": "fire", "priority": 1, "years": {"first": 2027, "last": 2029}, "sets": 2, "treatments": ["burn"]},
    {"name": "gaps", "priority": 2, "years": {"first": 2027, "last": 2029}, "sets": 1, "treatments": ["thin"]}
  ]
}
