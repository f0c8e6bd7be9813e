.given-up { display: grid; gap: 0.5rem }
p { margin: 0 }
