.desk { position: relative; display: flex; flex-direction: column; height: 100%; outline: none }
.close { position: absolute; top: 6px; right: 6px }
