.copy { display: grid; overflow-wrap: anywhere }
.copy > small { margin-inline-start: 1.75rem }
