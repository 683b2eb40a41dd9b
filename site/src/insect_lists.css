li > form { flex: 1; min-width: 0 }
li small { white-space: normal }
