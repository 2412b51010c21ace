.correction { display: flex; align-items: center; justify-content: space-between; gap: 1rem }
span { min-width: 0; overflow-wrap: anywhere }
button { flex: none }
