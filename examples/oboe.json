{
  "repeats": [{"from": 76, "to": 34}, {"from": 219, "to": 167}],
  "strips": [
    {"line": {"height": 34, "measures": 4, "beats_per_measure": 4, "tempo": 132, "opening_rest": 8}},
    {"line": {"height": 24, "measures": 6, "beats_per_measure": 4, "tempo": 132}},
    {"line": {"height": 20, "measures": 4, "beats_per_measure": 4, "tempo": 132}},
    {"line": {"height": 21, "measures": 5, "beats_per_measure": 4, "tempo": 132, "closing_rest": 1}},
    {"line": {"height": 22, "measures": 4, "beats_per_measure": 4, "tempo": 132}},
    {"line": {"height": 20, "measures": 6, "beats_per_measure": 4, "tempo": 132, "closing_rest": 6}},
    {"line": {"height": 24, "measures": 4, "beats_per_measure": 4, "tempo": 132, "opening_rest": 4}},
    {"line": {"height": 20, "measures": 5, "beats_per_measure": 4, "tempo": 132}},
    {"line": {"height": 21, "measures": 4, "beats_per_measure": 4, "tempo": 132}},
    {"line": {"height": 22, "measures": 6, "beats_per_measure": 4, "tempo": 132, "closing_rest": 1}},
    {"line": {"height": 20, "measures": 4, "beats_per_measure": 4, "tempo": 132}},
    {"line": {"height": 24, "measures": 5, "beats_per_measure": 4, "tempo": 132}},
    {"line": {"height": 20, "measures": 4, "beats_per_measure": 4, "tempo": 132, "opening_rest": 1}},
    {"line": {"height": 21, "measures": 6, "beats_per_measure": 4, "tempo": 132}},
    {"line": {"height": 22, "measures": 4, "beats_per_measure": 4, "tempo": 132}},
    {"line": {"height": 20, "measures": 5, "beats_per_measure": 4, "tempo": 132, "closing_rest": 4}},
    {"line": {"height": 24, "measures": 4, "beats_per_measure": 4, "tempo": 132}},
    {"line": {"height": 20, "measures": 6, "beats_per_measure": 4, "tempo": 132}},
    {"line": {"height": 21, "measures": 4, "beats_per_measure": 4, "tempo": 132, "closing_rest": 2}},
    {"line": {"height": 22, "measures": 5, "beats_per_measure": 4, "tempo": 132}},
    {"line": {"height": 20, "measures": 4, "beats_per_measure": 4, "tempo": 132}},
    {"line": {"height": 24, "measures": 6, "beats_per_measure": 4, "tempo": 132, "closing_rest": 0.5}},
    {"line": {"height": 20, "measures": 4, "beats_per_measure": 4, "tempo": 132}},
    {"line": {"height": 21, "measures": 5, "beats_per_measure": 4, "tempo": 132}},
    {"line": {"height": 22, "measures": 4, "beats_per_measure": 4, "tempo": 132}},
    {"line": {"height": 20, "measures": 6, "beats_per_measure": 4, "tempo": 132}},
    {"line": {"height": 24, "measures": 4, "beats_per_measure": 4, "tempo": 132, "closing_rest": 8}},
    {"line": {"height": 20, "measures": 5, "beats_per_measure": 3, "tempo": 96, "opening_rest": 2}},
    {"line": {"height": 21, "measures": 4, "beats_per_measure": 3, "tempo": 96}},
    {"line": {"height": 22, "measures": 6, "beats_per_measure": 3, "tempo": 96}},
    {"line": {"height": 20, "measures": 4, "beats_per_measure": 3, "tempo": 96, "closing_rest": 1}},
    {"line": {"height": 24, "measures": 5, "beats_per_measure": 3, "tempo": 96}},
    {"line": {"height": 20, "measures": 4, "beats_per_measure": 3, "tempo": 96}},
    {"line": {"height": 21, "measures": 6, "beats_per_measure": 3, "tempo": 96}},
    {"line": {"height": 22, "measures": 4, "beats_per_measure": 3, "tempo": 96, "closing_rest": 3}},
    {"line": {"height": 20, "measures": 5, "beats_per_measure": 3, "tempo": 96, "opening_rest": 3}},
    {"line": {"height": 24, "measures": 4, "beats_per_measure": 3, "tempo": 96}},
    {"line": {"height": 20, "measures": 6, "beats_per_measure": 3, "tempo": 96}},
    {"line": {"height": 21, "measures": 4, "beats_per_measure": 3, "tempo": 96}},
    {"line": {"height": 22, "measures": 5, "beats_per_measure": 3, "tempo": 96}},
    {"line": {"height": 20, "measures": 4, "beats_per_measure": 3, "tempo": 96, "opening_rest": 1}},
    {"line": {"height": 24, "measures": 6, "beats_per_measure": 3, "tempo": 96}},
    {"line": {"height": 20, "measures": 4, "beats_per_measure": 3, "tempo": 96}},
    {"line": {"height": 21, "measures": 5, "beats_per_measure": 3, "tempo": 96}},
    {"line": {"height": 22, "measures": 4, "beats_per_measure": 3, "tempo": 96}},
    {"line": {"height": 20, "measures": 6, "beats_per_measure": 3, "tempo": 96, "closing_rest": 2}}
  ]
}
