.help { width: min(38rem, 100% - 20px); max-width: none }
h2:focus { outline: none }
h3 { margin: 14px 0 4px; font-size: 1rem }
p:not(.muted) { color: inherit }
ul { margin: 0 0 12px; padding-inline-start: 1.2rem }
li + li { margin-top: 4px }
