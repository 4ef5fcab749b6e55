.controls { container-type: inline-size; display: grid; gap: .8rem; padding: 1rem 1.25rem 1.1rem; outline: none }

@media (width < 40rem) {
  .controls { padding: .8rem }
}
