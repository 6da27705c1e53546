p { display: block; margin: 0; overflow-wrap: anywhere }
