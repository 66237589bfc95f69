.desk { position: relative; display: flex; flex-direction: column; outline: none }
.close { position: absolute; top: 6px; right: 6px }

@media (min-width: 861px) {
  .desk { height: 100%; overflow-y: auto; contain: size }
}
