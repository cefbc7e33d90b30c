.paint { flex: none; width: 1.6rem; height: 1.6rem; border: 1px solid #8888; border-radius: 50% }
.words { display: grid; flex: 1; line-height: 1.25 }

input[type="color"] { width: 100% }
.placing { display: flex; flex-wrap: wrap; grid-column: 1 / -1; gap: 0.6rem }
