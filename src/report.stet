// The output: what was recovered from a page.

import json { Json }
import ./page { Word }

pub data Report is Json { unplaced_words: List<Word> }
