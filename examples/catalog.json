{
  "territories": ["GB", "FR", "DE", "US"],
  "regions": {"EU": ["FR", "DE"]},
  "outlets": ["broadcast", "streaming"],
  "ingredients": [
    {"id": "harbor-reels", "kind": "footage", "licenses": [
      {"id": "L-101", "party": "Tern Films", "territories": ["world"],
       "outlets": ["all"], "from": "2025-01-01", "through": "2032-12-31"}
    ]},
    {"id": "tide-song", "kind": "music", "licenses": [
      {"id": "L-102", "party": "Gull Music", "territories": ["world"],
       "outlets": ["all"], "from": "2026-01-01", "through": "2027-12-31"},
      {"id": "L-103", "party": "Gull Music", "territories": ["world"], "except": ["US"],
       "outlets": ["all"], "from": "2028-01-01", "through": "2030-12-31"}
    ]},
    {"id": "okafor-narration", "kind": "performance", "licenses": [
      {"id": "L-104", "party": "Ada Okafor", "territories": ["world"],
       "outlets": ["all"], "from": "2024-06-01", "through": "forever"}
    ]},
    {"id": "ballroom-reels", "kind": "footage", "licenses": [
      {"id": "L-201", "party": "Palais Pictures", "territories": ["world"],
       "outlets": ["all"], "from": "2026-01-01", "through": "2031-12-31"}
    ]},
    {"id": "last-waltz", "kind": "music", "licenses": [
      {"id": "L-202", "party": "Editions Merle", "territories": ["world"], "except": ["EU"],
       "outlets": ["all"], "from": "2026-07-01", "through": "2030-06-30"}
    ]},
    {"id": "palais-band", "kind": "performance", "licenses": [
      {"id": "L-203", "party": "The Palais Band", "territories": ["world"],
       "outlets": ["broadcast"], "from": "2026-01-01", "through": "forever"}
    ]},
    {"id": "summit-reels", "kind": "footage", "licenses": [
      {"id": "L-301", "party": "Alpine Club Films", "territories": ["world"],
       "outlets": ["all"], "from": "2027-01-01", "through": "2029-12-31"}
    ], "exclusives": [
      {"id": "X-302", "party": "Peak Plus", "territories": ["world"],
       "outlets": ["streaming"], "from": "2029-07-01", "through": "forever"}
    ]},
    {"id": "kitchen-tapes", "kind": "footage", "licenses": [
      {"id": "L-401", "party": "Copper Pot Television", "territories": ["world"],
       "outlets": ["all"], "from": "2026-01-01", "through": "2027-06-30"},
      {"id": "L-402", "party": "Copper Pot Television", "territories": ["world"],
       "outlets": ["all"], "from": "2027-07-02", "through": "2028-12-31"}
    ]},
    {"id": "fair-reels", "kind": "footage", "licenses": [
      {"id": "L-501", "party": "County Film Unit", "territories": ["world"],
       "outlets": ["all"], "from": "2020-01-01", "through": "forever"}
    ]},
    {"id": "steam-organ", "kind": "music", "licenses": []}
  ],
  "programs": [
    {"id": "harbor", "title": "The Harbor at Night",
     "ingredients": ["harbor-reels", "tide-song", "okafor-narration"], "exclusives": [
      {"id": "X-105", "party": "Nordlicht", "territories": ["EU"],
       "outlets": ["streaming"], "from": "2027-04-01", "through": "2027-09-30"}
    ]},
    {"id": "ballroom", "title": "Saturday at the Palais",
     "ingredients": ["ballroom-reels", "last-waltz", "palais-band"]},
    {"id": "summit", "title": "Nine Days to the Summit",
     "ingredients": ["summit-reels", "okafor-narration"]},
    {"id": "kitchen", "title": "Mrs. Pell Cooks",
     "ingredients": ["kitchen-tapes"]},
    {"id": "fair", "title": "The County Fair",
     "ingredients": ["fair-reels", "steam-organ"]},
    {"id": "fair-silent", "title": "The County Fair (silent cut)",
     "ingredients": ["fair-reels"]}
  ]
}
