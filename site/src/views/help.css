/* It's wider than other dialogs, so that all of it is in view at 1280 by 800. */
@media (min-width: 761px) {
  .help { width: 640px; max-width: none }
}
