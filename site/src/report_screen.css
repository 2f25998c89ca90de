.unit-choice { max-width: 10rem }
