#limits { outline: none }

hgroup { flex: auto; margin: 0 }
hgroup p { margin: 0 }
