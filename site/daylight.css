/* Each sky's color at the horizon, which the poster's tickets have too. */
:root {
  --morning-sky: #ddf3f7;
  --sunset-sky: #ffd98a;
  --night-sky: #4a3a80;
}

/* Market Day is in the morning, the Goose Fair at sunset, and Lantern Night after dark.
   Polling Day is overcast. */
.scene {
  --sky-top: #5db4e8;
  --sky-bottom: var(--morning-sky);
  --sun: #fff3b8;
  --star: transparent;
  --cloud: #fff;
  --hill: #a8d5a2;
  --dusk: #fff;
  --dusk-share: 0%;
  --trim: #6b3f4a;
  --window: #8fb4cc;
  --window-frame: #fffaf0;
  --sidewalk: #e9dcc4;
  --road: #b9a594;
  --cobble: #c4b19f;
}

.scene.goose_fair {
  --sky-top: #c8709f;
  --sky-bottom: var(--sunset-sky);
  --sun: #fff0c2;
  --cloud: #ffdcc4;
  --hill: #c99a7a;
  --dusk: #ee8a55;
  --dusk-share: 28%;
  --window: #a9849c;
  --window-frame: #ffe9cf;
  --sidewalk: #ecc9a4;
  --road: #b08c7e;
  --cobble: #bc9887;
}

.scene.lanterns {
  --sky-top: #120f33;
  --sky-bottom: var(--night-sky);
  --sun: #f4f0dc;
  --star: var(--cream);
  --cloud: #3f3775;
  --hill: #2a2858;
  --dusk: #241d55;
  --dusk-share: 68%;
  --trim: #0d0826;
  --window: #f5c866;
  --window-frame: #473a66;
  --sidewalk: #7d6c92;
  --road: #5d5078;
  --cobble: #675a82;
}

.scene.polling {
  --sky-top: #8fa9c4;
  --sky-bottom: #eef0e6;
  --sun: #fffbe6;
  --hill: #a5c2a0;
  --dusk: #c9d2dc;
  --dusk-share: 20%;
}
