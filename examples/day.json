{
  "vehicle": "car",
  "start": "Reykjavík",
  "leave": "09:30",
  "lodging": "Hella",
  "arrive_by": "19:00",
  "sunrise": "11:10",
  "sunset": "15:55",
  "sights": [
    {"name": "Reykjadalur", "place": "Hveragerði", "minutes": 150, "rating": 4, "outdoor": true},
    {"name": "Kerið", "minutes": 40, "rating": 3, "outdoor": true},
    {"name": "Þingvellir", "minutes": 90, "rating": 8, "outdoor": true},
    {"name": "Geysir", "minutes": 50, "rating": 7, "outdoor": true},
    {"name": "Gullfoss", "minutes": 50, "rating": 9, "outdoor": true},
    {"name": "Secret Lagoon", "place": "Flúðir", "minutes": 75, "rating": 6, "outdoor": true},
    {"name": "Lava Centre", "place": "Hvolsvöllur", "minutes": 60, "rating": 5, "outdoor": false},
    {"name": "Kerlingarfjöll", "minutes": 60, "rating": 8, "outdoor": true},
    {"name": "Jökulsárlón", "minutes": 90, "rating": 10, "outdoor": true}
  ]
}
