# josushi

A Stet package that turns Japanese numbers and their counter words (助数詞, *josūshi*) into spoken kana.
