form > label, form > select { flex: none; align-self: center; width: auto }
