.unbroken { white-space: nowrap }
