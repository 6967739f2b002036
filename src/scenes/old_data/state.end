
513439124 21544 13 2 4186
