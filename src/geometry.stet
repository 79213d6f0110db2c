// Rectangles on the page, in whole units. x grows to the right, and y grows down.

import json { Json }

pub data Point { x: Int, y: Int }

pub data Rect is Json { left: Int, top: Int, right: Int, bottom: Int }

pub fn Rect.width(self) -> Int { @right - @left }

pub fn Rect.height(self) -> Int { @bottom - @top }
