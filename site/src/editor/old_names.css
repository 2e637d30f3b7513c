.old-name { display: grid; gap: 0.5rem; overflow-wrap: anywhere }
p { margin: 0 }
