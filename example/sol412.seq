sequence sol412
  wake: do WAKE_UP
  power: if battery above 40%
    drive: do DRIVE_TO ridge
    stuck: timeout 20m
      hazcam: call photo
      give_up: stop
    end
    pano: call photo
  else
    nap: do SLEEP 2h
  end
  dust: if dust below 0.8
    sample: do DRILL 5cm
  end
  park: do STOW_ARM

sequence photo
  aim: do POINT_MAST
  shot: do TAKE_IMAGE
