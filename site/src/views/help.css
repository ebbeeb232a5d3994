ul { margin: 0; padding-inline-start: 1.2em }
footer { display: flex; justify-content: end }
