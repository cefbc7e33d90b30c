h2 { margin: 0 0 0.5rem; font-size: 1.1rem }

ol { --swatch-size: 2.5rem; display: grid; grid-template-columns: repeat(auto-fill, minmax(10rem, 1fr)); gap: 0.6rem; margin: 0; padding: 0; list-style: none }
li { display: flex; align-items: center; gap: 0.5rem; margin: 0; line-height: 1.2; overflow-wrap: anywhere }
strong { flex: none; min-width: 1rem; text-align: end }
