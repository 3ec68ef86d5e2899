.ore-dialog { width: min(40rem, 100% - 20px); max-width: none }
.examples { display: flex; flex-wrap: wrap; align-items: center; gap: 6px }

fieldset {
  display: grid;
  grid-template-columns: repeat(auto-fit, minmax(9rem, 1fr));
  align-items: start;
  gap: 8px 12px;
}

legend { color: var(--duty, inherit); font-weight: 700 }
label { font-size: 0.88rem }
input { width: 100% }
.froth { max-width: 11.5rem }
