.messages { display: flex; flex-direction: column; gap: 0.5rem; max-height: 18rem; overflow-y: auto }
.message { align-self: start; max-width: 90% }
.message p { margin: 0; padding: 0.35rem 0.7rem; border-radius: 0.8rem; background: var(--muted); overflow-wrap: anywhere }
.mine { align-self: end }
.mine small { display: block; text-align: end }
.mine p { background: var(--ticket) }

form { flex-wrap: nowrap }
form > div { flex: 1; min-width: 0 }

@media (min-width: 76rem) {
  .messages { height: 26rem; max-height: 60dvh }
}
