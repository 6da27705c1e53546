.delivery { margin: 0 }
