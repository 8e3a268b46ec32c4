(Greek,English,(French,Italian)Romance,(Russian,Czech)88);
