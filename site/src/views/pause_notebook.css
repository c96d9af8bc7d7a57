/* The dialog fills the window, and is laid out as the veil at a stop is. */
.veil { position: fixed; width: auto; max-width: none; height: auto; max-height: none; margin: 0; border: 0; border-radius: 0; background: none; box-shadow: none }
