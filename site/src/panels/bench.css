.bench { margin-top: auto; padding-top: 14px }
p { margin: 0 }
.options { display: grid; grid-template-columns: repeat(auto-fill, minmax(max(4.8rem, 18%), 1fr)); gap: 6px }

.option {
  display: flex; flex-direction: column; align-items: center; justify-content: start; gap: 2px; padding: 6px;
  border: 1px solid var(--line); border-radius: var(--radius); background: var(--night);
  font-size: 0.78rem; line-height: 1.15; text-align: center;
}
.option:hover:enabled { border-color: var(--pen); color: var(--pen) }
.option:disabled { opacity: 0.6 }
.sketch { position: relative; width: 100%; max-width: 7rem }
.wedged::after { content: ""; position: absolute; right: 14%; bottom: 10%; width: 30%; height: 20%; background: #e9b65c; clip-path: polygon(0 100%, 100% 0, 100% 100%) }
.take-back { background: var(--night) }
