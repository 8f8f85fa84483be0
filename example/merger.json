{
  "merging": ["Acorn", "Birch"],
  "travel_minutes": 10,
  "thresholds": { "max_share": 35, "min_rivals": 2, "max_hhi": 1800, "max_hhi_change": 100 },
  "bands": { "small": 100, "moderate": 250 }
}
