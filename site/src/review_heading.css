h1 { flex: 1 1 20rem; font-size: 1.1rem; line-height: 1.35 }
h1 span { font-weight: 400 }
.stats { display: flex; flex-wrap: wrap; gap: 0.5rem 2.5rem }
.stats > div { flex: none; padding: 0; border: 0 }
.sender { overflow-wrap: anywhere }
