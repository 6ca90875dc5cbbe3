ol { display: grid; gap: 0.5rem }
h2 { outline: none }
