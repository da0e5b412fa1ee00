.measure { white-space: nowrap }
