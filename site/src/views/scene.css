.scene { position: relative; container-type: inline-size; overflow: hidden; border-radius: 14px; background: #cfe0d2; }
