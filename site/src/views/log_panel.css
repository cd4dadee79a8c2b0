#log { outline: none }
header p, .alert { overflow-wrap: anywhere }
h3 { margin: 0; font-size: 1rem }
