.help { width: 36rem; border-radius: 1.25rem; background: var(--night); color: var(--cream) }

header { display: flex; align-items: center; justify-content: space-between }
h2, h3 { font-family: var(--font-heading) }
h2 { font-size: 1.9rem }
h3 { color: var(--gold); font-size: 1.1rem }
ol, ul { display: grid; gap: 0.4rem; padding-left: 1.3rem }
.columns { --column-width: 12rem }

.gentle { color: #6dff9c }
.firm { color: #ffc233 }
.crash { color: #ff7a70 }
