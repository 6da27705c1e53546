#limits { outline: none }

hgroup, hgroup p { margin: 0 }
