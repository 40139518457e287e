{
  "movements": [
    {"first_line": 1, "title": "Allegro", "first_measure": 0},
    {"first_line": 7, "title": "Très lent", "pause": 12.5},
    {"first_line": 12, "title": "Vif", "pause": 0}
  ],
  "repeats": [{"movement": 1, "from": 14, "to": 0}, {"movement": 2, "from": 8, "to": 1}],
  "strips": [
    {"line": {"height": 36, "measures": 5, "tempo": 132, "opening_rest": 3}},
    {"line": {"height": 22, "measures": 5, "tempo": 132}},
    {"line": {"height": 22, "measures": 5, "tempo": 132}},
    {"line": {"height": 24, "measures": 4, "tempo": 132}},
    {"line": {"height": 22, "measures": 6, "tempo": 132}},
    {"line": {"height": 22, "measures": 5, "tempo": 132, "closing_rest": 1}},
    {"line": {"height": 30, "measures": 4, "beats_per_measure": 3, "tempo": 48}},
    {"line": {"height": 22, "measures": 4, "beats_per_measure": 3, "tempo": 48}},
    {"line": {"height": 22, "measures": 5, "beats_per_measure": 3, "tempo": 48}},
    {"line": {"height": 24, "measures": 4, "beats_per_measure": 3, "tempo": 48}},
    {"line": {"height": 22, "measures": 5, "beats_per_measure": 3, "tempo": 48}},
    {"line": {"height": 30, "measures": 8, "beats_per_measure": 2, "tempo": 152}},
    {"line": {"height": 22, "measures": 8, "beats_per_measure": 2, "tempo": 152}},
    {"line": {"height": 22, "measures": 7, "beats_per_measure": 2, "tempo": 152}},
    {"line": {"height": 22, "measures": 9, "beats_per_measure": 2, "tempo": 152, "closing_rest": 1}}
  ]
}
