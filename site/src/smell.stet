// How a reading looks, wherever it's shown.
import ../../share/bus { Reading }

pub view SmellChip(reading: Reading) { <span class="smell smell-{reading}">"{reading}"</span> }
