{
  "lake": { "area_km2": 0.25, "level_m": 106, "alarm_level_m": 107, "inflow_m3s": 0 },
  "gates": [{ "percent_per_minute": 30 }, { "percent_per_minute": 30 }],
  "rating": {
    "open_percent": [0, 100],
    "rows": [
      { "level_m": 100, "flows_m3s": [0, 0] },
      { "level_m": 110, "flows_m3s": [0, 1000] }
    ]
  },
  "script": [
    { "at_seconds": 0, "action": "pause" },
    { "at_seconds": 60, "action": "inflow 500" },
    { "at_seconds": 120, "action": "fault 2 jam" }
  ],
  "dnp3": { "masters": [1, 2, 3, 4], "deadbands": { "flow_m3s": 5 } }
}
