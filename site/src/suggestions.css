section { display: grid; align-content: start; gap: 6px }
section:focus { outline: none }
.alert { margin: 0; font-size: 0.88rem }
h2, .caption { overflow-wrap: anywhere }
ol { margin: 0; padding: 0; list-style: none }
