import ./samples { line }

test "beats at every tempo in one part add up exactly" {
  // Each tempo has one beat, and later the rest of two minutes.
  tempos = List.filled_by(music.max_tempo, index => Tempo(index + 1))
  lines = tempos.map(tempo => Line { ..line(), measures: 1, beats_per_measure: 1, tempo })
    + tempos.map(tempo => Line { ..line(), measures: 2 * tempo - 1, beats_per_measure: 1, tempo })
  metronome = Metronome.new(lines)
  end = Beats(music.measure_count(lines))
  expect metronome.seconds(metronome.between(0, end)) == 119_880
  expect metronome.seconds(metronome.between(0, end - 0.01)) == 119_879.9
}
