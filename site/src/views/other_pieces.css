svg { width: 126px; height: 56px; margin-block: 4px; border-radius: 4px; background: #27714a }

@media (max-width: 640px) {
  .other-pieces { order: 1; width: 100% }
}
