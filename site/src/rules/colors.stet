// The colors that lines and areas can have.
import json { Json }

pub table Color | label: Str | css: Literal {
  ink           | "Ink"      | "#2b2440"
  slate         | "Slate"    | "#8a8fa8"
  white         | "White"    | "#ffffff"
  cream         | "Cream"    | "#ffe9c2"
  cocoa         | "Cocoa"    | "#96583a"
  tomato        | "Tomato"   | "#f0483e"
  orange        | "Orange"   | "#ff9a3d"
  lemon         | "Lemon"    | "#ffd83d"
  lime          | "Lime"     | "#a5dc5a"
  pine          | "Pine"     | "#1f9d6b"
  sky           | "Sky"      | "#8fd8f5"
  blue          | "Blue"     | "#3b74e8"
  violet        | "Violet"   | "#9a6be8"
  pink          | "Pink"     | "#ffa3c4"
}

pub Color is Json
