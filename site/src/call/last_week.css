.repeated { display: grid; gap: .25rem; overflow-wrap: anywhere }
.repeated > p { margin: 0 }
