{
  "works": [
    {"id": "W1", "title": "별빛 산책", "other_titles": ["Starlight Walk"], "kind": "original", "contains": [],
     "shares": [
       {"owner": {"id": "O1", "name": "한울뮤직", "contact": "rights@hanul.example"}, "share": "2/3"},
       {"owner": {"id": "O2", "name": "Aoi Publishing", "contact": "license@aoi.example"}, "share": "1/3"}]},
    {"id": "W2", "title": "Paper Moon Radio", "kind": "original", "contains": [],
     "shares": [
       {"owner": {"id": "O1", "name": "한울뮤직", "contact": "rights@hanul.example"}, "share": "87.5%"},
       {"owner": {"id": "O3", "name": "Dana Reyes", "contact": "dana@reyes.example"}, "share": "12.5%"}]},
    {"id": "W3", "title": "Paper Moon Waltz", "kind": "arrangement", "contains": ["W2"],
     "shares": [{"owner": {"id": "O1", "name": "한울뮤직"}, "share": "100%"}]},
    {"id": "W4", "title": "Night Medley", "kind": "medley", "contains": ["W1", "W3"],
     "shares": [{"owner": {"id": "O1", "name": "한울뮤직"}, "share": "100%"}]},
    {"id": "W5", "title": "첫눈", "writers": ["김서연"], "kind": "original", "contains": [],
     "shares": [{"owner": {"id": "O1", "name": "한울뮤직"}, "share": "100%"}]},
    {"id": "W6", "title": "첫 눈 (First Snow)", "writers": ["박도윤"], "kind": "original", "contains": [],
     "shares": [{"owner": {"id": "O2", "name": "Aoi Publishing"}, "share": "100%"}]},
    {"id": "W7", "title": "Neon Tide", "kind": "original", "contains": [],
     "shares": [
       {"owner": {"id": "O1", "name": "한울뮤직"}, "share": "60%"},
       {"owner": {"id": "O2", "name": "Aoi Publishing"}, "share": "40%"},
       {"owner": {"id": "O4", "name": "Tidewater Songs"}, "share": "20%"}]}
  ],
  "licenses": [
    {"id": "L1", "owner": "O1", "works": "everything", "uses": ["stream", "keep", "offer"],
     "countries": {"world_except": []}, "from": "2026-01-01", "until": null},
    {"id": "L2", "owner": "O2", "works": "everything", "uses": ["stream"],
     "countries": {"world_except": []}, "from": "2027-01-01", "until": "2027-12-31"},
    {"id": "L3", "owner": "O2", "works": {"only": ["W1"]}, "uses": ["keep"],
     "countries": {"only": ["KR", "JP", "US"]}, "from": "2026-07-01", "until": "2027-06-30"},
    {"id": "L4", "owner": "O2", "works": {"only": ["W1"]}, "uses": ["keep"],
     "countries": {"only": ["KR", "JP"]}, "from": "2027-07-01", "until": "2028-06-30"},
    {"id": "L5", "owner": "O3", "works": {"only": ["W2"]}, "uses": ["stream"],
     "countries": {"world_except": ["US"]}, "from": "2027-01-01", "until": null}
  ]
}
