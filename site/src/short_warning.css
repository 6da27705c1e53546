.short-warning { display: grid; gap: 0.25rem; margin: 0 }

p { margin: 0; overflow-wrap: anywhere }
