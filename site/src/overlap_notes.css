.note, .overlaps { display: grid; gap: 0.5rem }
.note, .note p, .overlaps li { margin: 0 }
.overlaps a { font-weight: 600 }
.overlaps small { display: block }
