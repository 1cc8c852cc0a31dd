{
  "lake": { "area_km2": 0.25, "level_m": 106, "alarm_level_m": 107, "inflow_m3s": 40 },
  "gates": [
    { "percent_per_minute": 30, "open_percent": 10 },
    { "percent_per_minute": 30 },
    { "percent_per_minute": 12.5 }
  ],
  "rating": {
    "open_percent": [0, 25, 50, 75, 100],
    "rows": [
      { "level_m": 100, "flows_m3s": [0, 0, 0, 0, 0] },
      { "level_m": 102, "flows_m3s": [0, 55, 68, 68, 68] },
      { "level_m": 104, "flows_m3s": [0, 80, 150, 192, 192] },
      { "level_m": 106, "flows_m3s": [0, 100, 192, 275, 345] },
      { "level_m": 108, "flows_m3s": [0, 118, 228, 330, 420] },
      { "level_m": 110, "flows_m3s": [0, 132, 258, 376, 485] }
    ]
  },
  "script": [
    { "at_seconds": 60, "action": "inflow 400" },
    { "at_seconds": 120, "action": "fault 2 jam" },
    { "at_seconds": 240, "action": "inflow 900" },
    { "at_seconds": 420, "action": "fault 1 sensor" },
    { "at_seconds": 600, "action": "fault 3 power" },
    { "at_seconds": 780, "action": "repair 3 power" },
    { "at_seconds": 1200, "action": "repair 2 jam" },
    { "at_seconds": 1800, "action": "inflow 250" }
  ],
  "dnp3": { "masters": [1, 2, 3, 4], "deadbands": { "flow_m3s": 5 } }
}
