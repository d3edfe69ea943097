fieldset { min-width: 0; margin: auto 0 0; padding: 0; border: 0 }
