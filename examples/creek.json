{
  "plots": [
    {"name": "R1", "bounds": {"west": 0, "south": 240, "east": 100, "north": 340}, "soil": "sand", "trees": "pine", "drainage": "dry", "drains_to": ["S1"]},
    {"name": "R2", "bounds": {"west": 120, "south": 240, "east": 220, "north": 340}, "soil": "sand", "trees": "pine", "drainage": "dry", "drains_to": ["S2"]},
    {"name": "R3", "bounds": {"west": 240, "south": 240, "east": 340, "north": 340}, "soil": "sand", "trees": "pine", "drainage": "dry", "drains_to": ["S3"]},
    {"name": "R4", "bounds": {"west": 360, "south": 240, "east": 460, "north": 340}, "soil": "sand", "trees": "pine", "drainage": "dry", "drains_to": ["S4"]},
    {"name": "R5", "bounds": {"west": 480, "south": 240, "east": 580, "north": 340}, "soil": "sand", "trees": "pine", "drainage": "dry", "drains_to": ["S5"], "disturbed": true},
    {"name": "S1", "bounds": {"west": 0, "south": 120, "east": 100, "north": 220}, "soil": "loam", "trees": "oak", "drainage": "moist", "drains_to": ["C1"]},
    {"name": "S2", "bounds": {"west": 120, "south": 120, "east": 220, "north": 220}, "soil": "loam", "trees": "oak", "drainage": "moist", "drains_to": ["C1"]},
    {"name": "S3", "bounds": {"west": 240, "south": 120, "east": 340, "north": 220}, "soil": "loam", "trees": "oak", "drainage": "moist", "drains_to": ["C1"]},
    {"name": "S4", "bounds": {"west": 360, "south": 120, "east": 460, "north": 220}, "soil": "loam", "trees": "oak", "drainage": "moist", "drains_to": ["C2"]},
    {"name": "S5", "bounds": {"west": 480, "south": 120, "east": 580, "north": 220}, "soil": "loam", "trees": "oak", "drainage": "moist", "drains_to": ["C2"]},
    {"name": "C1", "bounds": {"west": 0, "south": 0, "east": 280, "north": 60}, "soil": "silt", "trees": "alder", "drainage": "wet", "drains_to": ["C2"]},
    {"name": "C2", "bounds": {"west": 300, "south": 0, "east": 580, "north": 60}, "soil": "silt", "trees": "alder", "drainage": "wet"}
  ],
  "treatments": [
    {"name": "thin", "buffer_m": 10, "downhill_m": 0, "recovery_years": 4},
    {"name": "burn", "buffer_m": 25, "downhill_m": 50, "recovery_years": 6},
    {"name": "fertilize", "buffer_m": 10, "downhill_m": 300, "recovery_years": 3}
  ],
  "experiments": [
    {"name": "salamanders", "years": {"first": 2015, "last": 2035}, "controls": ["C2"]},
    {"name": "old thinning", "years": {"first": 2010, "last": 2016}, "treated": [{"plot": "S2", "treatment": "thin"}], "controls": ["S4"]}
  ],
  "proposals": [
    {"name": "pine fire", "priority": 1, "years": {"first": 2027, "last": 2029}, "sets": 2, "treatments": ["burn"], "trees": ["pine"]},
    {"name": "oak nitrogen", "priority": 2, "years": {"first": 2028, "last": 2031}, "sets": 2, "treatments": ["fertilize"], "trees": ["oak"]},
    {"name": "oak gaps", "priority": 3, "years": {"first": 2028, "last": 2032}, "sets": 1, "treatments": ["thin"], "trees": ["oak"]},
    {"name": "alder fire", "priority": 4, "years": {"first": 2040, "last": 2041}, "sets": 1, "treatments": ["burn"], "trees": ["alder"]}
  ]
}
