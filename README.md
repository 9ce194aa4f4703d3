# Credits That Travel With Designs

An HTTP store for an open hardware collective's design files. It follows remixes back to their
sources, and adds the right credits and source files to every download.
