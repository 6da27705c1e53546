.short-warning { display: grid; gap: 0.25rem; margin: 0 }

p { margin: 0; overflow-wrap: anywhere }

/* Hundreds of parts may be short, and the warning can lie over the chart. */
.names { max-height: 3lh; overflow-y: auto }
