svg {
  flex: none;
  width: var(--swatch-size, 2rem);
  height: var(--swatch-size, 2rem);
  border: 1px solid #555;
  border-radius: 5px;
  background: white;
}

path { fill: none; stroke: black; stroke-linecap: round; stroke-linejoin: round }
