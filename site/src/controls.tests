test for_key {
  "KeyW" => some(:throttle)
  "KeyA" => some(:left)
  "KeyS" => some(:brake)
  "KeyD" => some(:right)
  "KeyQ" => none
}
