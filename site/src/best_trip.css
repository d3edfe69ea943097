.row { margin-top: auto }
